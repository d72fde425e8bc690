# thermal
Converts a thermal camera's raw counts to temperature ranges, allowing for shiny surfaces and
reflections, for reviewing airport fire drills.
