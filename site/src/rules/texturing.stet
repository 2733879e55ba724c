// Keeps the rule that touching regions with different labels never share a texture, or else the
// clash is reported. A search proposes the textures, and nothing here has to trust it.
import ./texture { Texture }
import ./texture_search

// The labels of two regions that touch.
pub data Border { a: Text, b: Text }

pub spec fn Border.joins(self, one: Str, other: Str) -> Bool {
  (@a == one and @b == other) or (@a == other and @b == one)
}

pub type Texturing {
  pub readonly borders: List<Border>,
  pub readonly textures: Map<Text, Texture>,
  pub readonly clashes: List<Border>,
}
  claim every border in @borders {
    border.a == border.b
      or @textures.get(border.a) != @textures.get(border.b)
      or @clashes.has(border)
  }
  // There are no false alarms.
  claim every clash in @clashes {
    @borders.has(clash) and clash.a != clash.b and @textures.get(clash.a) == @textures.get(clash.b)
  }

// `wishes` has the textures that were chosen by hand. Those are kept even if they clash.
pub fn Texturing.new(labels: [Text], borders: [Border], wishes: Map<Text, Texture>) -> Texturing {
  claim result.borders == borders
  claim every label in labels { result.textures.has(label) }
  claim every label in labels {
    not wishes.has(label) or result.textures.get(label) == wishes.get(label)
  }

  proposed = texture_search.propose(labels, borders, wishes)
  var textures = Map<Text, Texture>()
  for label in labels {
    textures[label] = wishes.get(label) else proposed.get(label) else panic("a label was skipped")
  }

  clashes = borders.filter(it => it.a != it.b and textures.get(it.a) == textures.get(it.b))
  Texturing { borders, textures, clashes }
}
