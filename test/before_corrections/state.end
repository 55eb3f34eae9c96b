
2933669227 6460 14 2 4681
