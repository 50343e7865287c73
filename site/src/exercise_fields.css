.limit { width: 6rem }
