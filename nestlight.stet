// Colors streaming wiki source that embeds scripts and settings inside one another.

pub module
