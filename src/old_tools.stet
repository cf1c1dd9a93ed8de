// The older Python tools in legacy/wallcodes.py. old_tools.py answers the port.
import glue
import ./codes { Wall }
import ./elevations { RoughOpening }

pub port OldTools {
  read_dimensions(code: Str) readonly -> List<RoughOpening> fails glue.LibraryError
  write_code(wall: Wall) readonly -> Text fails glue.LibraryError
}
