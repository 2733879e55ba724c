import ./ui/preview { Preview }

view Page() {
  <main class="workbench"><Preview/></main>
}
