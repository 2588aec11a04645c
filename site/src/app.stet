import ./board { Board }

view Page() {
  <main class="dark">
    <header>
      <h1>"Syrup Through the Layers"</h1>
      <p>
        "Syrup sinks straight through pastry, but a nut sends half to each side. Find the nuts."
      </p>
    </header>
    <Board/>
  </main>
}
