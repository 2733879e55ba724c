// Works out which value of a property an SVG's element has, from its attributes, its `style` and
// the style sheets' rules for plain class names. No other selector is followed.
import html { Tag, Token }
import html/css_syntax

const rule_ends = ascii_set(";}")

// `order` counts the rules up to this one. An element's `style` comes after them all.
type Declaration { property: Text, value: Text, is_important: Bool, order: Int }

pub type StyleSheet {
  // The declaration that wins for each class and property.
  classes: Map<(Text, Text), Declaration> = Map(),
  rule_count: Int = 0,

  // The properties in the rules that aren't followed, which might be any element's.
  unfollowed: Set<Text> = Set(),
}

// A rule holds for the whole picture, wherever its `<style>` is.
pub fn StyleSheet.new(tokens: [Token]) -> StyleSheet {
  var sheets = List<Text>(), is_reading = false
  for token in tokens {
    match token {
      :start(tag) if tag.name == "style" and not tag.is_self_closing => {
        is_reading = is_for_screen(tag.get("media") else "all")
        sheets.push("")
      }
      :end("style") => is_reading = false
      :text(text) if is_reading => sheets[sheets.size - 1].add(text)
      else => {}
    }
  }

  // Where there's no `<svg>` round a sheet, it comes with the marks of its CDATA.
  var all = StyleSheet {}
  for css in sheets { all.add(css.replace("<![CDATA[", " ").replace("]]>", " ")) }

  all
}

fn is_for_screen(media: Str) -> Bool { css_syntax.evaluate_media(media, (_, _) => none) == true }

fn StyleSheet.add(edit self, css: Str) {
  plain = css_syntax.strip_comments(css)
  var rest: Str? = plain
  while rest is some(text) {
    (before, some(inside)) = css_syntax.cut_outside(text, "\{") else break

    // An `@import`, or the end of an `@media`, may come before the rule.
    heading = css_syntax.split_outside(before, rule_ends).last() else ""
    if heading.strip_prefix("@media") is some(media) and is_for_screen(media) {
      rest = inside
    } else {
      (body, after) = css_syntax.cut_outside(inside, "}")
      @add_rule(heading, body)
      rest = after
    }
  }
}

fn StyleSheet.add_rule(edit self, heading: Str, body: Str) {
  @rule_count += 1
  declared = declarations(body, @rule_count)
  selectors = css_syntax.split_outside(heading, ",")
  for class in selectors.filter_map(plain_class) {
    for declaration in declared {
      edit best = @classes.get_or_insert((class, declaration.property), declaration)
      if declaration.is_important or not best.is_important { best = declaration }
    }
  }

  if selectors.any(it => plain_class(it) is none) {
    // The body may be more rules, as an `@media`'s is.
    flat = body.replace("\{", ";").replace("}", ";")
    for declaration in declarations(flat, @rule_count) { _ = @unfollowed.add(declaration.property) }
  }
}

fn plain_class(selector: Str) -> Text? {
  class = try selector.strip_prefix(".")
  if css_syntax.name_size(class) == class.size { class } else { none }
}

fn declarations(body: Str, order: Int) -> List<Declaration> {
  css_syntax.split_outside(body.lower_ascii(), ";").filter_map(text => {
    (property, some(rest)) = text.cut(':') else return none
    (value, flag) = rest.cut('!')
    if value.is_blank() { return none }
    is_important = flag?.trim() == "important"
    Declaration { property: usual_name(property.trim()), value: value.trim(), is_important, order }
  })
}

fn usual_name(property: Str) -> Str {
  match property {
    "inline-size" => "width"
    "block-size" => "height"
    else => property.strip_prefix("-webkit-") else property
  }
}

// The value that CSS declares, in lower case.
pub fn StyleSheet.declared(self, tag: Tag, property: Str) -> Text? {
  classes = (tag.get("class") else "").words().list()
  own = declarations(css_syntax.strip_comments(tag.get("style") else ""), @rule_count + 1)
  found = classes.filter_map(class => copy @classes.get((class, property)))
  all = found + own.filter(it => it.property == property)
  all.sorted_by(it => (it.is_important, it.order)).last()?.value
}

// Any CSS outranks an attribute. This is in lower case, and empty if neither has the property.
pub fn StyleSheet.value(self, tag: Tag, property: Str) -> Text {
  @declared(tag, property) else (tag.get(property) else "").trim().lower_ascii()
}

pub fn StyleSheet.may_declare(self, tag: Tag, property: Str) -> Bool {
  @unfollowed.has(property) or @declared(tag, property) is not none
}
