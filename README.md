# nestlight

Colors streaming wiki source that embeds scripts and settings inside one another. It's a Stet library for Rust programs to call.
