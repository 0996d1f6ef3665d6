import icons { Icon }

pub view DialogHeader(children: view(), on.close) {
  <header>
    <h2>children()</h2>
    <button class="ghost icon" aria-label="Close" on.click={on.close()}>
      <Icon name={icons.x}/>
    </button>
  </header>
}
