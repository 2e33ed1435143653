import icons { Icon }
import ../rules/tree { TreeId }
import ../store

pub view Sidebar(open_id: TreeId?) {
  <header>
    <a class="brand" href="/">
      <img src="/blossom.svg" alt="" width="28" height="28"/>"Blossom Observer"
    </a>
    <nav aria-label="Trees">
      for id, listed in store.book.trees {
        <a href="/?tree={id}" aria-current={if id == open_id { "page" }}>
          <Icon
            name={if listed.profile.replaces is none { icons.tree_deciduous } else { icons.sprout }}
          />
          {listed.profile.name}
        </a>
      }
    </nav>
  </header>
}
