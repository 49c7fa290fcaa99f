<style>
  body { max-width: 56rem; margin: 2.5rem auto; padding: 0 1rem; color: #16233a; font: 14px/1.45 system-ui, sans-serif; overflow-wrap: anywhere }
  h1, header p { margin: 0.2rem 0 }
  h2 { margin: 1.8rem 0 0.3rem; font-size: 1.15rem; break-after: avoid }
  .note, th, figcaption span { color: #56627a }
  .passed, .failed { font-size: 1.2rem; font-weight: 600 }
  .passed { color: #14753f }
  .failed { color: #c22f24 }

  table { width: 100%; border-collapse: collapse }
  th, td { padding: 0.3rem 0.9rem 0.3rem 0; border-bottom: 1px solid #d9dee7; text-align: left; vertical-align: top }
  td { box-sizing: border-box; min-width: 6rem }

  figure { margin: 1rem 0; break-inside: avoid }
  text { fill: #56627a; font-size: 13px }
  line { stroke: #e3e7ee }
  path { fill: none; stroke-linecap: round; stroke-linejoin: round }
  .frame { fill: none; stroke: #c8cfdb }
  .band { fill: #16233a18 }
  .flight { stroke: #16233a; stroke-width: 1.4 }
  .simulator { stroke: #1673e6; stroke-width: 2.8 }
  .recorded { stroke: #1673e6; stroke-width: 1.3; stroke-dasharray: 2 5 }
  .departs { fill: #e5484d2b }
  .gap { fill: #e0a02055 }
</style>
