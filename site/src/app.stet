import ./views/welcome { Welcome }

view Page() {
  <Welcome/>
}
