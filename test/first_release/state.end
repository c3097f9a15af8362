
3312907773 8780 18 2 4687
