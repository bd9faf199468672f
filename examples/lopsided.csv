price,payoff
90,0
100,0
105,5
108,0
120,0
