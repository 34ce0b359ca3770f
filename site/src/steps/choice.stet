// A large button that's one of several to choose from. Its children are its picture.

pub view Choice(title: Str, detail: Str, is_chosen: Bool, children: view(), ...button) {
  <button class="plain choice" aria-pressed={is_chosen} ...>
    children()
    <span class="words"><strong>{title}</strong>" "<small>{detail}</small></span>
  </button>
}

pub view Choices(label: Str, children: view()) {
  <section class="group" role="group" aria-label={label}>
    <h2>{label}</h2>
    <div class="choices">children()</div>
  </section>
}
