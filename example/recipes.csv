recipe,component
chicken pie,pastry
chicken pie,pie filling
chicken pie,gravy
pie filling,chicken
pie filling,white sauce
white sauce,cream
white sauce,vegetable stock
gravy,vegetable stock
risotto,rice
risotto,vegetable stock
fruit plate,melon
