import icons { Icon }
import widgets/dialog { Dialog }
import ./commands

// A dialog with a title and a button that closes it.
pub view Sheet(title: Str, children: view()) {
  <Dialog class="titled" aria-label={title} on.close={commands.close_sheet()}>
    <header>
      <h2>{title}</h2>
      <button type="button" class="icon" aria-label="Close" on.click={commands.close_sheet()}>
        <Icon name={icons.x}/>
      </button>
    </header>
    children()
  </Dialog>
}
