// How large a sheet and its parts may be.

pub const max_file_bytes = 1_000_000
pub const max_puzzles = 99
pub const max_title_chars = 30
pub const max_line_chars = 200
pub const max_statement_chars = 50
pub const max_proof_lines = 30
