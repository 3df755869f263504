//! Keeps a page's colors up to date as it's edited, by resuming from a checkpoint.
use std::{error::Error, ops::Range};
use stet_nestlight::{Grammar, Highlighter, Line};

pub struct Page {
    text: String,
    lines: Vec<Line>,
}

impl Page {
    pub fn new(grammar: &Grammar, text: &str) -> Result<Page, Box<dyn Error>> {
        let mut highlighter = Highlighter::new(grammar, "wiki")?;
        let mut lines = highlighter.push(text.as_bytes())?;
        lines.push(highlighter.finish()?);
        Ok(Page { text: text.into(), lines })
    }

    pub fn text(&self) -> &str {
        &self.text
    }

    pub fn lines(&self) -> &[Line] {
        &self.lines
    }

    /// Replaces a range of bytes, and returns the numbers of the lines that were colored again.
    pub fn edit(
        &mut self,
        grammar: &Grammar,
        range: Range<usize>,
        new: &str,
    ) -> Result<Range<usize>, Box<dyn Error>> {
        let (first, start) = self.line_at(range.start);
        let (last, _) = self.line_at(range.end);
        let mut highlighter = Highlighter::resume(grammar, &self.lines[first].checkpoint)?;
        self.text.replace_range(range, new);

        // The lines from `first` to `last` are now this many, and those after them are the same.
        let edited = new.matches('\n').count() + 1;
        let mut fresh = Vec::new();
        let mut kept = None;
        for text in self.text[start..].split_inclusive('\n') {
            if fresh.len() >= edited {
                let old = last + 1 + fresh.len() - edited;
                if highlighter.checkpoint()? == self.lines[old].checkpoint {
                    kept = Some(old);
                    break;
                }
            }
            fresh.extend(highlighter.push(text.as_bytes())?);
        }
        if kept.is_none() {
            fresh.push(highlighter.finish()?);
        }

        let colored = first..first + fresh.len();
        self.lines.splice(first..kept.unwrap_or(self.lines.len()), fresh);
        Ok(colored)
    }

    /// Returns the number of the line that an offset is in, and where that line starts.
    fn line_at(&self, offset: usize) -> (usize, usize) {
        let before = &self.text[..offset];
        (before.matches('\n').count(), before.rfind('\n').map_or(0, |at| at + 1))
    }
}
