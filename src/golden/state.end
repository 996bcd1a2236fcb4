
2470499187 20435 25 5 7660
