// Colors streaming wiki source that embeds scripts and settings inside one another.

pub module

import ./src/spans

pub type Label = spans.Label
pub type Span = spans.Span
