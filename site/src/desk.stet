// The page's state: the open notebook, and what follows from it.
import ./assessment { Assessment }
import ./example
import ./mentions
import ./story { SourceId }
import ./verdict { Limit }

pub var notebook = example.open()
var chosen_source: SourceId = 0

pub live found = mentions.find(@notebook.story.text, @notebook.workplace)
pub live sources = @notebook.sources()
pub live assessments = @sources.map(source => assessment.assess(@notebook, @found, source))

// The source whose crowd is on show. It's none only if there are no sources.
pub live shown: Assessment? = @assessments.first_where(it => it.source == @chosen_source) else @assessments.first()

pub fn show_source(source: SourceId) { @chosen_source = source }

pub fn set_limit(source: SourceId, limit: Limit) { @notebook.limits[source] = limit }
