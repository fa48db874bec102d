date,flight,airline,meal
2025-03-09,NW101,NW,chicken pie
2025-03-11,NW101,NW,chicken pie
2025-03-11,SK22,SK,risotto
2025-03-11,SK22,SK,fruit plate
2025-03-14,NW305,NW,risotto
