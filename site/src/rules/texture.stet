// These are few and coarse, since a fingertip can tell far fewer patterns apart than an eye can.
import json { Json }

// Two textures of one family feel more alike than two of different ones.
pub type Family = bare | dotted | ruled | crossed

pub table Texture | title: Str       | family: Family {
  dots            | "Coarse dots"    | :dotted
  rows            | "Level lines"    | :ruled
  grid            | "Grid"           | :crossed
  sand            | "Fine dots"      | :dotted
  slants          | "Slanting lines" | :ruled
  dashes          | "Upright dashes" | :ruled
  smooth          | "Smooth"         | :bare
}

pub Texture is Json

// Smooth paper reads as nothing at all, so it's only used when someone asks for it.
pub const raised: List<Texture> = Texture.all.filter(texture => texture != :smooth)
