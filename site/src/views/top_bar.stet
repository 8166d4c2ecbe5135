import ./reference { look_up }

pub view TopBar() {
  <header>
    <h1 tabindex="-1" autofocus>
      "Getting the Exhibit Admitted" <small>"Tavares v. Crane"</small>
    </h1>
    <nav aria-label="Hearing">
      <button class="ghost" on.click={look_up(:case_file)}>"Case file"</button>
      <button class="ghost" on.click={look_up(:rules(none))}>"Rules"</button>
    </nav>
  </header>
}
