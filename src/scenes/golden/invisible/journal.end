
3883277872 241 4 1 15
