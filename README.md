# One Turtle, Many Tags

`turtles` follows flipper tag numbers through two beach projects' records, to rebuild each turtle's nesting history.
