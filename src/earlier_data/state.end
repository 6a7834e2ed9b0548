
113865821 15910 20 2 4537
