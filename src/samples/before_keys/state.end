
2469444808 21877 40 2 4744
