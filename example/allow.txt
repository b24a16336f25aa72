a2 c3 ferry from Port Ash
