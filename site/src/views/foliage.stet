// A grown plant of each form, standing at the origin. Its leaves take the colour around it.
import ../rules/species { Form }

pub view Foliage(form: Form) {
  match form {
    :sedge => <path
      class="blades"
      d="M0 0Q-5-22-20-6M0 0Q-4-29-17-15M0 0Q-2-27-10-24M0 0Q0-20-2-28M0 0Q1-25 8-26M0 0Q4-30 16-16M0 0Q5-22 20-7M0 0Q-5-14-14-1M0 0Q5-14 14-1"
    />
    :flax => {
      <path class="stalk" d="M1-8 5-56M4-44l-5-4M4-48l6-3M5-53l-4-4"/>
      <path
        class="leaves"
        d="M-2 0Q-10-15-26-20Q-12-21-5-10Q-10-24-19-36Q-7-30-3-16Q-6-30-6-45Q1-32 1-17Q4-31 13-42Q10-26 6-13Q12-26 24-30Q14-19 8-7Q15-14 25-12Q12-9 3 0Z"
      />
    }
    :shrub => {
      <path class="stalk" d="M0 0V-16M0-3l-7-11M0-3l7-11"/>
      <path
        class="leaves"
        d="M-12-9a9 9 0 0 1-7-15a10 10 0 0 1 8-14a11 11 0 0 1 20-2a10 10 0 0 1 10 15a9 9 0 0 1-7 16Q0-5-12-9Z"
      />
      <path class="sunlit" d="M-17-25a8 8 0 0 1 8-11a9 9 0 0 1 15-4Q0-26-17-25Z"/>
    }
    :tufted => {
      <path class="trunk pale" d="M0 0Q2-25 0-44L-10-62M0-44L9-74"/>
      <g transform="translate(-10 -63)"><Tuft/></g>
      <g transform="translate(9 -76) rotate(15)"><Tuft/></g>
    }
    :tree => {
      <path class="trunk" d="M0 0V-44M0-22l-11-18M0-26l11-15"/>
      <path
        class="leaves"
        d="M-17-35a11 11 0 0 1-8-19a13 13 0 0 1 11-17a15 15 0 0 1 27-1a13 13 0 0 1 12 18a11 11 0 0 1-8 19Q8-31 1-37Q-8-31-17-35Z"
      />
      <path class="sunlit" d="M-22-54a10 10 0 0 1 10-14a12 12 0 0 1 21-4Q2-55-22-54Z"/>
    }
    :conifer => {
      <path class="trunk" d="M0 0V-34"/>
      <path
        class="leaves"
        d="M0-108Q4-92 12-82L7-81Q11-68 18-60L11-58Q15-42 23-32Q0-22-23-32Q-15-42-11-58L-18-60Q-11-68-7-81L-12-82Q-4-92 0-108Z"
      />
      <path class="sunlit" d="M0-106Q-2-60-8-29L-21-33Q-9-58 0-106Z"/>
    }
  }
}

view Tuft() {
  <path
    class="blades"
    d="M0 0V-16M0 0l7-14M0 0l13-9M0 0l16-2M0 0l13 6M0 0l7 11M0 0l-7-14M0 0l-13-9M0 0l-16-2M0 0l-13 6M0 0l-7 11"
  />
}
