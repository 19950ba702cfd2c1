# plurals
Chooses a message's wording for one or more numbers, from plural rules that you supply.
