<style>
  body { font-family: sans-serif; color: #000; margin: 0; overflow-wrap: anywhere; }
  .label { max-width: 44rem; margin: 0 auto; padding: 1.5rem 1rem; break-inside: avoid; }
  .label + .label { break-before: page; }
  h1 { font-size: 4.5rem; margin: 0 0 1rem; }
  table { font-size: 1.6rem; width: 100%; border-collapse: collapse; }
  th, td { text-align: left; padding: 0.5rem 1.5rem 0.5rem 0; border-bottom: 1px solid #000; }
  th { font-weight: normal; white-space: nowrap; width: 1%; }
  td { font-weight: bold; }
  .warning { font-size: 2.5rem; font-weight: bold; border: 0.3rem solid #000; padding: 0.5rem; text-align: center; }
</style>
