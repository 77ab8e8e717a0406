// The exhibits, drawn as on a black-figure vase. Each is about 56 units across, round the origin.
import ./exhibits { Exhibit }

pub view Figure(exhibit: Exhibit) {
  <g class="figure">
    match exhibit {
      :amphora => {
        <path d="M-8-26H8L6-22V-15C20-12 19 6 5 20L9 26H-9L-5 20C-19 6-20-12-6-15V-22Z"/>
        <path class="line" d="M-6-20C-19-23-19-12-14-8M6-20C19-23 19-12 14-8"/>
        <path class="etched" d="M-13-6H13M-10 7H10M-11 3l4-5 3.5 5 3.5-5 3.5 5 3.5-5 4 5"/>
      }
      :axe => {
        <path d="M0-12Q-12-12-19-24Q-31-8-19 8Q-12-4 0-4Q12-4 19 8Q31-8 19-24Q12-12 0-12Z"/>
        <path class="line" d="M0-22V27"/>
        <path class="etched" d="M-18-17Q-24-8-18 1M18-17Q24-8 18 1"/>
      }
      :lyre => {
        <path d="M-14 10H14Q14 25 0 25Q-14 25-14 10ZM-6-17h1V10h-1ZM-.5-17h1V10h-1ZM5-17h1V10h-1Z"/>
        <path class="line" d="M-12 11C-28-4-6-14-18-26M12 11C28-4 6-14 18-26M-18-17H18"/>
        <path class="etched" d="M-8 15Q0 23 8 15"/>
      }
      :wing => {
        <path d="M-22 22C-28-4-8-20 27-25Q24-15 13-12H22Q18-3 7-2L15 0Q9 7-1 7L6 10Q-2 16-11 14Z"/>
        <path class="etched" d="M-18 8Q-12-12 14-18M-13 6Q-5-5 11-7M-12 10L3 3"/>
      }
      :yarn => {
        <circle cx="-3" cy="-5" r="19"/>
        <path class="line" d="M-3 13C-20 28 4 28 10 20S24 16 25 25"/>
        <path
          class="etched"
          d="M-19-8Q-13-19-1-21M-18 0Q-10-15 6-18M-13 6Q-4-10 11-13M-6 2L0 11M-1-3L7 7M5-7L12 1"
        />
      }
      :helmet => {
        <path d="M-16 0C-16-20 16-20 16 0L18 20L4 27V8L12 4V0L2 2V12H-2V2L-12 0V4L-4 8V27L-18 20Z"/>
        <path d="M-23-12C-14-32 14-32 23-12L17-9C10-21-10-21-17-9Z"/>
        <path class="etched" d="M-12-5Q-5-7 0-2Q5-7 12-5"/>
      }
      :horse => {
        <path d="M-19-6H5L10-22L14-28L16-22L26-13L23-9L17-12L16 4V17H11V7H-13V17H-18V0L-25 8Z"/>
        <path class="line" d="M-23 17H22"/>
        <circle class="line" cx="-15" cy="23" r="4"/>
        <circle class="line" cx="14" cy="23" r="4"/>
        <path class="etched" d="M-7-3H2V4H-7ZM16-17h.5"/>
      }
      :owl => {
        <path d="M-15-26L-6-21H6L15-26V-9Q22 12 6 22H-6Q-22 12-15-9Z"/>
        <path class="line" d="M-20 26H20M-4 22V26M4 22V26"/>
        <circle class="etched" cx="-7" cy="-11" r="5"/>
        <circle class="etched" cx="7" cy="-11" r="5"/>
        <path class="etched" d="M-7-11.5v1M7-11.5v1M-2-4L0-1L2-4M-12 1Q-4 7-7 16M12 1Q4 7 7 16"/>
      }
      :column => {
        <path d="M-16-26H16V-18H9L11 21H16V27H-16V21H-11L-9-18H-16Z"/>
        <circle cx="-15" cy="-19" r="7"/>
        <circle cx="15" cy="-19" r="7"/>
        <path
          class="etched"
          d="M-5-13V19M0-13V19M5-13V19M-13-17A3 3 0 1 1-15-22H15A3 3 0 1 1 13-17"
        />
      }
      :trident => {
        <path d="M0-29L5-18H-5ZM-16-25L-10-14H-20ZM16-25L20-14H10Z"/>
        <path class="line" d="M0-20V27M-15-15Q-16 3 0 3Q16 3 15-15M-4 9H4"/>
      }
      :ship => {
        <path d="M-27-3Q-22 10-12 10H18L23-2H26V15L29 20H-12Q-28 18-27-3ZM-14-21H14Q19-9 14 4H-14Q-9-9-14-21Z"/>
        <path class="line" d="M0-26V10M-8 20l-3 6M1 20l-3 6M10 20l-3 6"/>
        <path class="etched" d="M-4-18Q0-9-4 1M6-18Q10-9 6 1M-14 14H12M20 14h1"/>
      }
      :pomegranate => {
        <circle cy="5" r="20"/>
        <path d="M-5-13L-10-25L-3-21L0-27L3-21L10-25L5-13Z"/>
        <path class="etched" d="M2-9C20-6 20 16 2 19Q-6 5 2-9M4-2v1M9 1v1M3 5v1M10 8v1M5 12v1"/>
      }
      :box => {
        <path d="M-22-1H22V24H16V20H-16V24H-22ZM-23-3Q-28-13-18-16L10-24Q19-26 20-15Z"/>
        <path class="etched" d="M-17 4H17V15H-17ZM0 8v3"/>
        <path class="line" d="M17-7l8-3"/>
      }
      :boulder => {
        <circle cx="-3" cy="-7" r="18"/>
        <path d="M-27 26L27 3V26Z"/>
        <path class="etched" d="M-15-10Q-13-18-5-20M3-8L7-3L4 3M7-3H11"/>
      }
      :mirror => {
        <circle class="line" cy="-10" r="16"/>
        <circle cy="-10" r="12"/>
        <path d="M-7 5H7L2 12L4 27H-4L-2 12Z"/>
        <path class="etched" d="M-7-10L0-17M-4-5L5-14"/>
      }
    }
  </g>
}
