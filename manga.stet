// Lays out the pages of a manga: panels, gutters, speech balloons and reading order.

pub module
