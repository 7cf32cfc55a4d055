.picture { --shadow-color: #5a3410; display: block; flex: none; width: var(--picture-size); height: var(--picture-size); margin-inline: auto }
.state { color: #5e4328 }
