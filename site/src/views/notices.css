.notices { display: grid; gap: .75rem; max-width: 92rem; margin-inline: auto; padding: 1.5rem 1.5rem 0 }
.notices:not(:has(.alert)) { display: none }
.alert { display: flex; flex-wrap: wrap; gap: .5rem 1rem; align-items: start; justify-content: space-between }
ul { margin-block: .25rem }
li { margin: 0 }

@media (width <= 1180px) {
  .notices { padding-inline: 1rem }
}
