
3665186190 15711 28 2 9861
