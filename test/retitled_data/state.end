
3868017800 11835 18 2 5056
