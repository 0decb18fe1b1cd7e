// The box for a result, or for what it means for the viewer. A <strong> in it is its headline.

pub view ResultCard(heading: Str, is_in: Bool = false, children: view(), ...section) {
  <section class.included={is_in} ...><h2>{heading}</h2>children()</section>
}
