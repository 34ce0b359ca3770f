// A sentence in a colored box, with an icon.
import icons { Icon }

// Its children are any button that mends the problem.
pub view Warning(text: Str, children: view(), ...div) {
  <Notice class="bad" icon={icons.triangle_alert} text={text} ...>children()</Notice>
}

pub view AllClear(text: Str, icon: icons.Drawing) {
  <Notice class="good" icon={icon} text={text}/>
}

view Notice(text: Str, icon: icons.Drawing, children: view(), ...div) {
  <div class="notice" ...><Icon name={icon}/><p>{text}</p>children()</div>
}
