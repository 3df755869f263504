//! Reads wiki source from standard input, and writes it as colored HTML while it arrives.
use preview::{html, languages};
use std::error::Error;
use std::io::{self, Read, Write};
use stet_nestlight::{Grammar, Highlighter, Limits};

fn main() -> Result<(), Box<dyn Error>> {
    let languages = languages::all();
    let grammar = Grammar::new(&languages, &Limits::with_defaults())?;
    let styles = grammar.style_names()?;
    let mut highlighter = Highlighter::new(&grammar, "wiki")?;

    let mut out = io::BufWriter::new(io::stdout().lock());
    write!(out, "{}", html::HEAD)?;

    // Spans only point into the text, so that's kept until its line comes out.
    let mut waiting = Vec::new();
    let mut chunk = [0; 16 * 1024];
    loop {
        let size = io::stdin().read(&mut chunk)?;
        if size == 0 {
            break;
        }
        waiting.extend_from_slice(&chunk[..size]);

        let mut done = 0;
        for line in highlighter.push(&chunk[..size])? {
            write!(out, "{}", html::render(&waiting[done..], &line.spans, &languages, &styles))?;
            done += line.size;
        }
        waiting.drain(..done);
        out.flush()?;
    }

    let last = highlighter.finish()?;
    write!(out, "{}{}", html::render(&waiting, &last.spans, &languages, &styles), html::FOOT)?;
    Ok(out.flush()?)
}
