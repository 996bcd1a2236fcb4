
3118285589 14615 22 2 5042
