// The choice of which kept sheet the open one is another try at.
import icons { Icon }
import widgets/menus
import widgets/relative_time { RelativeTime }
import ../state/portfolio
import ./sheets_dialog { progress }

// It's a menu, since a select that has the focus would take the shortcuts' keys as typing.
pub view EarlierTryChoice() {
  <menus.Menu class="earlier-try ghost" popup_label="Earlier try" popup_class="tries">
    view label() {
      <span>"Earlier try: {portfolio.earlier_entry?.name() else "none"}"</span>
      <Icon name={icons.chevron_down}/>
    }
    <menus.RadioItem
      checked={portfolio.earlier_id is none}
      on.click={portfolio.choose_earlier(none)}
    >
      <b>"None"</b>
    </menus.RadioItem>
    for id in portfolio.other_ids {
      entry = portfolio.sheets.get(id)?.entry else continue
      <menus.RadioItem checked={id == portfolio.earlier_id} on.click={portfolio.choose_earlier(id)}>
        // Tries at one address often have one title.
        <span>
          <b>{entry.name()}</b>
          <small class="muted">
            "{progress(entry.sheet)}, begun " <RelativeTime at={entry.begun} is_past={true}/>
          </small>
        </span>
      </menus.RadioItem>
    }
  </menus.Menu>
}
