# slices
Extracts a small, complete sample of linked records around chosen seeds, within a budget.
