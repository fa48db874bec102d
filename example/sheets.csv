product,contains,may_contain,suitable_for
Hearth Puff,gluten; milk,none,vegetarian; halal
Ashby Chicken,none,none,halal; gluten free; dairy free
Dale Cream,milk,none,vegetarian; halal; gluten free
Goldpot Stock,soya,none,vegetarian; vegan; halal; gluten free; dairy free
Marlow Bouillon,celery,gluten,vegetarian; vegan; halal; dairy free
Po Arborio,none,none,vegetarian; vegan; halal; kosher; gluten free; dairy free
Sunfield Melon,none,none,vegetarian; vegan; halal; kosher; gluten free; dairy free
