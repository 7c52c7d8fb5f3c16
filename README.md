# Guided tax return amendment

A counter form for the terminal, which carries a correction to a filed tax return through that year and the years after it.
