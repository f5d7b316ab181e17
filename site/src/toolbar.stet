import icons { Icon }
import ./commands { Command }
import ./yard

pub view Toolbar() {
  <header class="toolbar">
    <WordButton label="New" icon={icons.sparkles} command={:open(:gallery)}/>
    <WordButton label="Puzzles" icon={icons.puzzle} command={:open(:puzzles)}/>
    <span class="end"></span>
    <IconButton label="Undo" icon={icons.undo_2} command={:undo} disabled={not yard.can_undo}/>
    <IconButton label="Redo" icon={icons.redo_2} command={:redo} disabled={not yard.can_redo}/>
    <IconButton label="How to play" icon={icons.circle_question_mark} command={:open(:help)}/>
    <WordButton label="Save drawing" icon={icons.download} command={:save} class="primary"/>
  </header>
}

// On a phone, only its icon shows.
view WordButton(label: Str, icon: icons.Drawing, command: Command, ...button) {
  <button aria-label={label} on.click={commands.run(command)} ...>
    <Icon name={icon}/><span>{label}</span>
  </button>
}

view IconButton(label: Str, icon: icons.Drawing, command: Command, ...button) {
  <button class="icon" aria-label={label} data-tip={label} on.click={commands.run(command)} ...>
    <Icon name={icon}/>
  </button>
}
