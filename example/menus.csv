airline,meal
NW,chicken pie
NW,risotto
SK,risotto
SK,fruit plate
