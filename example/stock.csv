ingredient,product,first_day,last_day
pastry,Hearth Puff,,
chicken,Ashby Chicken,,
cream,Dale Cream,,
rice,Po Arborio,,
melon,Sunfield Melon,,
vegetable stock,Goldpot Stock,,
