// The colors of a microfilm machine: one lit frame on a dark strip of film.
import extra/tui { Style }

pub const newsprint = Style { color: :numbered(235), background: :numbered(230) }
pub const bold_print = Style { ..newsprint, bold: true }
pub const faint_print = Style { ..newsprint, color: :numbered(144) }
pub const selected_print = Style { ..newsprint, background: :numbered(222) }

pub const film = Style { color: :numbered(249), background: :numbered(235) }
pub const film_edge = Style { ..film, color: :numbered(243) }
pub const landmark = Style { ..film, color: :numbered(221), bold: true }

pub const urgent = Style { color: :red, bold: true }
pub const accent = Style { color: :yellow, bold: true }
pub const muted = Style { dim: true }
