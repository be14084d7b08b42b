// Picks out the labels that are a group's name and 計, though they end as other words do.
