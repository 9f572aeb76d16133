# Pond 4, cast net. Live weights in grams.
24.6 27.1 28.3 29.0 25.8 31.2 26.4 30.1 22.9 28.8
27.9 33.5 29.7 25.0 26.9 35.4 28.1 23.7 30.6 7.2
