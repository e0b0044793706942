# Coils
1nH, 1.5nH, 2.2nH, 2.7nH, 3.3nH, 3.9nH, 4.7nH, 5.6nH, 6.8nH, 8.2nH
10nH, 12nH, 15nH, 18nH, 22nH, 33nH

# Capacitors
0.5pF, 1pF, 1.5pF, 1.8pF, 2.2pF, 2.7pF, 3.3pF, 3.9pF, 4.7pF, 5.6pF, 6.8pF, 8.2pF
10pF, 15pF, 22pF, 47pF, 100pF
