# Outback Grocery Order Line
A TCP line on which remote households keep standing grocery orders, and a roadhouse shares out a short delivery.
