// The years that the timeline shows.
import ../rules/scale
import ./desk

pub live shown = scale.fitting(desk.dossier)
