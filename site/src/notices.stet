// What a screen says when there's no revision to show, or when the one that it shows is closed.
import icons { Icon }
import ../../src/account

pub view NothingPublished() {
  live me = Server.account.me()

  <div class="empty">
    <Icon name={icons.tower_control} class="emblem"/>
    <h1>"No layout has been published yet"</h1>
    if @me?.is_lead == true {
      <p>
        "List the desks and the points that must be watched. Then invite controllers to try them."
      </p>
      <a class="button primary" href="/draft">"Draft the first layout"</a>
    } else {
      <p>"Once the design lead has published one, you can try its desks here."</p>
    }
  </div>
}

pub view ReplacedNotice(number: Int, current_href: Href) {
  <div class="alert warning" role="status">
    <p>
      "Revision {number} has been replaced by a newer layout, and takes no more changes. "
      <a href={current_href}>"Go to the current layout"</a>
    </p>
  </div>
}
