// Small pieces that several views use.
import icons { Drawing, Icon }

pub view IconButton(label: Str, icon: Drawing, ...button) {
  <button type="button" class="ghost icon" aria-label={label} data-tip={label} ...>
    <Icon name={icon}/>
  </button>
}

// One page of the panel beside the diagram.
pub view Panel(kind: Str, title: Str, children: view(), on.close) {
  <div class="panel">
    <header>
      <hgroup><p>{kind}</p><h2>{title}</h2></hgroup>
      <IconButton label="Close" icon={icons.x} on.click={on.close()}/>
    </header>
    children()
  </div>
}
