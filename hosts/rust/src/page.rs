//! Keeps a page's colors up to date as it's edited, by resuming from a checkpoint.
use std::{error::Error, fmt, ops::Range};
use stet_nestlight::{Grammar, Highlighter, Line};

/// A page keeps a checkpoint for each line, so without a limit blank lines could fill the memory.
pub const MAX_LINES: usize = 200_000;

#[derive(Debug)]
pub struct TooManyLines;

impl fmt::Display for TooManyLines {
    fn fmt(&self, f: &mut fmt::Formatter) -> fmt::Result {
        write!(f, "a page can have at most {MAX_LINES} lines")
    }
}

impl Error for TooManyLines {}

#[derive(Debug)]
pub struct BadRange(pub Range<usize>);

impl fmt::Display for BadRange {
    fn fmt(&self, f: &mut fmt::Formatter) -> fmt::Result {
        write!(f, "the range {:?} is backward, past the end or inside a character", self.0)
    }
}

impl Error for BadRange {}

pub struct Page {
    text: String,
    lines: Vec<Line>,
}

impl Page {
    pub fn new(grammar: &Grammar, text: &str) -> Result<Page, Box<dyn Error>> {
        if count_lines(text) > MAX_LINES {
            return Err(TooManyLines.into());
        }

        let mut highlighter = Highlighter::new(grammar, "wiki")?;
        let mut lines = highlighter.push(text.as_bytes())?;
        lines.push(highlighter.finish()?);
        Ok(Page { text: text.into(), lines })
    }

    pub fn text(&self) -> &str {
        &self.text
    }

    pub fn lines(&self) -> &[Line] {
        &self.lines
    }

    /// Replaces a range of bytes, and returns the numbers of the lines that were colored again.
    /// An edit that has a bad range, or would make too many lines, changes nothing.
    pub fn edit(
        &mut self,
        grammar: &Grammar,
        range: Range<usize>,
        new: &str,
    ) -> Result<Range<usize>, Box<dyn Error>> {
        if self.text.get(range.clone()).is_none() {
            return Err(BadRange(range).into());
        }

        let (first, start) = self.line_at(range.start);
        let (last, _) = self.line_at(range.end);

        // The lines from `first` to `last` become this many, and those after them are the same.
        let edited = count_lines(new);
        if first + edited + self.lines[last + 1..].len() > MAX_LINES {
            return Err(TooManyLines.into());
        }

        let mut highlighter = Highlighter::resume(grammar, &self.lines[first].checkpoint)?;
        self.text.replace_range(range, new);

        let mut fresh = Vec::new();
        let mut kept = None;
        for text in self.text[start..].split_inclusive('\n') {
            if fresh.len() >= edited {
                let old = last + 1 + fresh.len() - edited;
                if highlighter.checkpoint()? == self.lines[old].checkpoint {
                    kept = Some(old);
                    break;
                }
            }
            fresh.extend(highlighter.push(text.as_bytes())?);
        }
        if kept.is_none() {
            fresh.push(highlighter.finish()?);
        }

        let colored = first..first + fresh.len();
        self.lines.splice(first..kept.unwrap_or(self.lines.len()), fresh);
        Ok(colored)
    }

    /// Returns the number of the line that an offset is in, and where that line starts.
    fn line_at(&self, offset: usize) -> (usize, usize) {
        let before = &self.text[..offset];
        (before.matches('\n').count(), before.rfind('\n').map_or(0, |at| at + 1))
    }
}

fn count_lines(text: &str) -> usize {
    text.matches('\n').count() + 1
}
