// The comparison tool's own reader, legacy/wage_scale.py. old_reader.py answers the port.
import glue
import ./proposal { Proposal }

pub port OldReader {
  expand(text: Str) readonly within forever -> ok(Proposal) | failed(glue.LibraryError)
}
