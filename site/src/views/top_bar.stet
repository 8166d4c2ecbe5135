pub view TopBar() {
  <header>
    <h1 tabindex="-1" autofocus>
      "Getting the Exhibit Admitted" <small>"Tavares v. Crane"</small>
    </h1>
  </header>
}
