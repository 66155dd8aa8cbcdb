.flag { width: 40rem }

blockquote { max-height: 6rem; overflow: auto; white-space: pre-wrap; overflow-wrap: anywhere }

fieldset { display: grid; grid-template-columns: repeat(auto-fit, minmax(14rem, 1fr)); gap: .5rem }
fieldset label { padding: .6rem .75rem; border: 1px solid var(--border); border-radius: 8px }
fieldset label:has(:checked) { border-color: var(--primary); background: var(--accent) }
fieldset small { display: block }
