expect fewest_changes([]) == 0
expect fewest_changes([0, 1, 2]) == 0
expect fewest_changes([3, 0, 1, 2]) == 1
expect fewest_changes([1, 2, 3, 0]) == 1
expect fewest_changes([3, 2, 1, 0]) == 3
expect fewest_changes([none, 1, none, 0]) == 3
