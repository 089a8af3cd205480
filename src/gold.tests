expect fine_weight(10, 0.75) == 7.5
expect fine_weight(12.345, 0.9167) == 11.3166615
expect fine_weight(0.001, 0.0001) == 0.0000001
expect fine_weight(1_000_000, 1) == 1_000_000

expect allowance(75, 2) == 1.5
expect allowance(75, 0) == 0
expect allowance(0.0000199, 1) == 0.0000001
expect allowance(1_000_000, 99.99) == 999_900
