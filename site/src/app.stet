import ./home { Home }

view Page() {
  <main><Home/></main>
}
