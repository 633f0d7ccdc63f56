<style>
  body { font-family: sans-serif; color: #27231e; max-width: 70rem; margin: 1.5rem auto; padding: 0 1rem; }
  h1 { margin: 0; }
  .total { font-size: 1.4rem; margin: 0.3rem 0 1rem; }
  .overview { display: flex; flex-wrap: wrap; gap: 1rem 2rem; align-items: center; }
  .overview svg { width: 17rem; max-height: 20rem; }
  th, td { text-align: left; padding: 0.25rem 1rem 0.25rem 0; border-bottom: 1px solid #dedcd7; }
  .warning { font-weight: bold; border-left: 0.4rem solid #c0392b; padding-left: 0.6rem; }
  .layers { display: grid; grid-template-columns: repeat(auto-fill, minmax(max(19rem, 45%), 1fr)); gap: 0.8rem; }
  figure { margin: 0; border: 1px solid #b5b0a8; break-inside: avoid; }
  figure svg { display: block; width: 100%; }
</style>
