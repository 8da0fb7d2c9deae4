// A warning that the bookings have moved with the group, away from their own dates.
import icons { Icon }
import locale
import time { days_between }
import ../rules/enquiries { Enquiry }

pub view OtherWeek(enquiry: Enquiry) {
  sunday = enquiry.other_booked_week() else return

  // So far off, a date without its year could be taken for one that's near.
  is_far = days_between(sunday, enquiry.sunday).abs() > 182
  date = locale.date(sunday, if is_far { :medium } else { :month_and_day })

  <p class="other-week">
    <Icon name={icons.triangle_alert}/>
    "These bookings were entered for the week of {date}."
  </p>
}
